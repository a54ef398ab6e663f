// The frame and the heading that a family's card and a house's have in common.

pub view Card(title: Str, note: Str, children: view(), ...article) {
  <article class="tile" ...>
    <h2>{title} <small>{note}</small></h2>
    children()
  </article>
}
