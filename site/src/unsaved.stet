// Half-written trips. A phone may reload a tab without asking, so the tab keeps what's in its
// forms.
import json { Json }
import storage
import ./draft { Draft }
import ./records { Trip }

// `as_opened` is the trip that the draft corrects, if it isn't a new one.
pub data Form { draft: Draft, as_opened: Trip? }
Form is Json

live by_address = storage.slot("forms", Map<Text, Form>(), area: :tab, shows_notice: false)

pub fn find(address: Str) -> Form? { @by_address.value.get(address) }

pub fn keep(address: Str, form: Form) { @by_address.change(forms => forms[address] = form) }

pub fn forget(address: Str) {
  @by_address.change(forms => forms.retain((key, _) => key != address))
}

pub fn forget_all() { @by_address.set(Map()) }
