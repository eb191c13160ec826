// Fields for amounts in grams. A view can't be generic over a draft, so there's one for each type.
import editing { Draft }
import locale
import ../../share/grams { Amount, Batch, Grams }

pub view AmountInput(edit amount: Draft<Amount?>, ...input) {
  <GramsInput
    value={edit @amount}
    grams={@amount.value()}
    text={@amount.text()}
    on.respell={editing.enter(edit @amount, value.text, shown: value.shown)}
    ...
  />
}

pub view BatchInput(edit batch: Draft<Batch>, ...input) {
  <GramsInput
    value={edit @batch}
    grams={@batch.value()}
    text={@batch.text()}
    on.respell={editing.enter(edit @batch, value.text, shown: value.shown)}
    ...
  />
}

// `shown` is a shorter way to write `text`. The value is the same, so entering it isn't an edit.
data Respelling { text: Text, shown: Text }

// A draft writes a saved 2000 as "2000.0", so this asks for "2000" in its place, unless the person
// is typing.
view GramsInput(grams: Grams?, text: Str, on.respell: Respelling, ...input) {
  var is_typing = false

  task drop_zero_tenths {
    run while not @is_typing
    restart on text

    await next_draw()  // A form starts its draft afresh as it appears.
    if grams is some(amount) and text.strip_suffix("{locale.decimal_mark()}0") is some(shown) {
      on.respell(Respelling { text: "{amount}", shown })
    }
  }

  <input inputmode="decimal" on.input={@is_typing = true} on.change={@is_typing = false} .../>
}
