// A form that takes an address which may have been invited, and so may be outside ASCII.
import ./layout { Field }

// It draws `above`, a field called "email", and then its children. A browser won't send an address
// such as zoë@example.com, so its checks are off while one is typed. It's still an email field,
// since some browsers respell a domain in one, and accounts have been saved under that spelling.
pub view EmailForm(
  label: Str = "Email",
  autocomplete: HtmlName,
  autofocus: Bool = false,
  edit is_ascii: Bool = true,  // Pass this only if it should outlast the form.
  above: view(),
  children: view(),
  ...form,
) {
  <form novalidate={not @is_ascii} ...>
    above()
    <Field
      label={label}
      type="email"
      name="email"
      required
      autocomplete={autocomplete}
      autofocus={autofocus}
      on.input={@is_ascii = value.bytes.is_ascii()}
    />
    children()
  </form>
}
