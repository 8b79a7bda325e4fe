pub view MethodSection(paragraphs: [Text]) {
  <section class="method">
    <h2>"How it decides"</h2>
    <div>
      for paragraph in paragraphs { <p>{paragraph}</p> }
    </div>
  </section>
}
