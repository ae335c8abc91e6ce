// A form in which a sound or a stand-in is typed, and which says why if that's refused.

pub data Entry { typed: Text = "", problem: Text? = none }

// `attempt` is given what was typed, and returns what's wrong with it, if anything is. A caller can
// keep the `entry`, so that it outlasts the form.
pub view SoundForm(
  label: Str,
  placeholder: Str,
  verb: Str,
  attempt: later nonblocking fn(Str) -> Text?,
  needs_text: Bool = false,
  edit entry: Entry = Entry {},
  children: view(),
  ...form,
) {
  fn submit() {
    problem = attempt(copy @entry.typed)
    if problem is none { @entry = Entry {} } else { @entry.problem = problem }
  }

  <form on.submit={submit()} on.input={@entry.problem = none} ...>
    children()
    <input
      aria-label={label}
      placeholder={placeholder}
      autocapitalize="none"
      value={edit @entry.typed}
    />
    <button disabled={needs_text and @entry.typed.is_blank()}>{verb}</button>
    if @entry.problem is some(problem) { <small class="danger" role="alert">{problem}</small> }
  </form>
}
