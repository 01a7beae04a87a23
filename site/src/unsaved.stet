// Half-written trips. A phone may reload a tab without asking, so the tab keeps what's in its
// forms.
import json { Json }
import storage
import time { Date }
import ./draft { Draft }
import ./records { Trip }

// `as_opened` is the trip that the draft corrects, if it isn't a new one. `example_day` is the day
// that the example's dates counted back from.
pub data Form { draft: Draft, as_opened: Trip?, example_day: Date? = none }
Form is Json

live by_address = storage.slot("forms", Map<Text, Form>(), area: :tab, shows_notice: false)

pub fn find(address: Str) -> Form? { @by_address.value.get(address) }

pub fn example_day() -> Date? {
  @by_address.value.values().filter_map(form => form.example_day).first()
}

pub fn keep(address: Str, form: Form) { @by_address.change(forms => forms[address] = form) }

pub fn forget(address: Str) {
  @by_address.change(forms => forms.retain((key, _) => key != address))
}

pub fn forget_all() { @by_address.set(Map()) }
