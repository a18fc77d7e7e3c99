// Takes the place of the hand at night, so that it doesn't cover the dance.
pub view Banner(title: Str, detail: Str, children: view(), news: Text? = none) {
  <section class="note banner">
    <div role="status">
      <h2>{title}</h2>
      <p>{detail}</p>
      if news is some(told) { <p class="news">{told}</p> }
    </div>
    children()
  </section>
}
