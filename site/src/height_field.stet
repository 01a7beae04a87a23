// A field for a height, in either units.
import ./heights { Units, read_height }

// It keeps what's typed as text, so a half-typed height is never mistaken for the one before it.
pub view HeightField(label: Str, units: Units, edit text: Text) {
  live height = read_height(@text, units)
  live is_unreadable = not @text.is_blank() and @height is none
  live sample = if units == :feet { `15' 6" or 15 6` } else { "4.70 m" }

  <label>
    {label}
    <input autocomplete="off" aria-label={label} aria-invalid={@is_unreadable} value={edit @text}/>
    <small class.danger={@is_unreadable}>
      if @height is some(height) {
        "Read as {units.show_exactly(height)}"
      } else {
        "Write it like {@sample}"
      }
    </small>
  </label>
}
