// A titled card, with a line that says how to read it.
pub view Panel(title: Str, hint: Str, children: view(), ...section) {
  <section class="panel" aria-label={title} ...>
    <header>
      <h2>{title}</h2>
      <p>{hint}</p>
    </header>
    children()
  </section>
}
