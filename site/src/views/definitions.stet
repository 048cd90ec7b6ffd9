// What the five classes mean, for anyone who can't hover over the overview.
import ../rules/usage { Use }

pub view Definitions() {
  <section aria-label="How minutes are counted">
    <h2>"Every open minute is in exactly one class"</h2>
    <dl>
      for class in Use.all {
        <div>
          <dt><i class="swatch use-{class.name}"></i>{class.title}</dt>
          <dd>"{class.meaning}."</dd>
        </div>
      }
    </dl>
  </section>
}
