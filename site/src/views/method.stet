import ../text/wording

pub view Method() {
  <section class="method">
    <h2>"How it decides"</h2>
    <div>
      for paragraph in wording.method { <p>{paragraph}</p> }
    </div>
  </section>
}
