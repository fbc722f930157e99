// The labeled fields that the stages are made of.

pub view Choice<T: Copy + Equal + Owned>(
  label: Str,
  options: [T],
  name_of: fn(T) -> Text,
  chosen: T,
  on.choose: T,
) {
  <label>
    {label}
    <select value={options.find(chosen) else 0} on.change={on.choose(options[value])}>
      for i, option in options key i { <option value="{i}">{name_of(option)}</option> }
    </select>
  </label>
}

pub view Either(label: Str, yes: Str, no: Str, chosen: Bool, on.choose: Bool) {
  <Choice
    label={label}
    options={[true, false]}
    name_of={option => if option { yes } else { no }}
    chosen={chosen}
    on.choose={on.choose(value)}
  />
}

// A number that takes effect once it's entered. One that isn't valid is turned down, with `rule`.
pub view Entry(
  label: Str,
  text: Str,
  is_valid: fn(Text) -> Bool,
  rule: Str,
  placeholder: Str = "",
  on.enter: Text,
) {
  var refused: Text? = none

  fn enter(typed: Text) {
    if is_valid(typed) {
      @refused = none
      on.enter(typed)
    } else {
      @refused = typed
    }
  }

  <label>
    {label} <input
      inputmode="decimal"
      value={text}
      placeholder={placeholder}
      on.change={enter(value)}
    />
  </label>
  if @refused is some(typed) { <small role="alert">"“{typed}” wasn't used. {rule}"</small> }
}
