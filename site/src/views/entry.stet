import widgets/toasts
import ../state/same_farm

// A box whose text only counts at Enter, or on leaving it, so that typing 501 never saves 50 on the
// way. It then shows `text` again, which is the last good value if the entry was refused.
pub view Entry(label: Str, text: Str, on.entry: Text, ...input) {
  <label>
    {label}
    // The key drops half-typed text when the page turns to another farm.
    <input
      key={same_farm.switch_count}
      autocomplete="off"
      enterkeyhint="done"
      value={text}
      on.change={on.entry(value)}
      ...
    />
  </label>
}

pub fn refuse(sentence: Str) { toasts.show(sentence, kind: :error) }
