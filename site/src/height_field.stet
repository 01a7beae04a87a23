// Fields for a height or a margin, in either units. Each keeps what's typed as text, so a
// half-typed figure is never mistaken for the one before it.
import ./heights { Units, read_height, read_margin }

// A blank isn't marked invalid, since a trip needn't have a pole.
pub view HeightField(label: Str, units: Units, edit text: Text) {
  live height = read_height(@text, units)

  <LengthField
    label={label}
    text={edit @text}
    read_as={@height.map(it => units.show_exactly(it))}
    sample={if units == :feet { `15' 6" or 15 6` } else { "4.70 m" }}
    is_invalid={@height is none and not @text.is_blank()}
  />
}

pub view MarginField(units: Units, edit text: Text) {
  live margin = read_margin(@text, units)

  <LengthField
    label="Margin"
    text={edit @text}
    read_as={@margin.map(it => units.show_margin(it))}
    sample={units.show_margin(6 * units.step)}
    is_invalid={@margin is none}
  />
}

view LengthField(label: Str, edit text: Text, read_as: Text?, sample: Str, is_invalid: Bool) {
  <label>
    {label}
    <input autocomplete="off" aria-label={label} aria-invalid={is_invalid} value={edit @text}/>
    <small class.danger={is_invalid}>
      if read_as is some(figure) { "Read as {figure}" } else { "Write it like {sample}" }
    </small>
  </label>
}
