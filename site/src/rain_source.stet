// Where the rain comes from. A pasted record is kept while made-up rain is shown in its place.
import json { Json }
import storage
import widgets/toasts
import ./rules/made_up { Climate }
import ./rules/rainfall { Record }

data Saved {
  climate: Climate = :kitui,
  seed: u32 = 5,
  pasted: Record? = none,
  uses_pasted: Bool = false,
}

Saved is Json

live saved = storage.slot("rain", Saved {})

pub live climate = @saved.value.climate
pub live has_pasted = @saved.value.pasted is not none
pub live is_made_up = not (@has_pasted and @saved.value.uses_pasted)

pub live record = if @saved.value.uses_pasted and @saved.value.pasted is some(pasted) {
  pasted
} else {
  made_up.record(@climate, @saved.value.seed)
}

pub fn make_up(choice: Climate) {
  @saved.change(it => {
    it.climate = choice
    it.uses_pasted = false
  })
}

pub fn make_up_again() { @saved.change(it => it.seed = it.seed +% 1) }

pub fn use_pasted() { @saved.change(it => it.uses_pasted = true) }

pub fn replace_pasted(pasted: Record) {
  earlier = @saved.change(it => {
    it.uses_pasted = true
    replace(edit it.pasted, pasted)
  })

  if earlier is some(replaced) and replaced != pasted { offer_undo(replaced, pasted) }
}

// The earlier record may be the only copy, so it can be got back. A new offer ends the last one.
action offer_undo(earlier: Record, pasted: Record) {
  restart if running

  if await toasts.show_with_button("This replaces the record that was pasted before.", "Undo") {
    // Another tab may have pasted one of its own since.
    @saved.change(it => if it.pasted == pasted { it.pasted = earlier })
  }
}
