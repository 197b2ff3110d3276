// What a visitor sees in place of any screen that needs an account.
import router
import ./example
import ./findings/chart { Chart, ChartFrame }
import ./findings/draft_findings { DraftFindings }
import ./sign_in { SignInForm }

pub view Welcome() {
  if router.segments().first() is some("join" | "read") {
    <main class="flow narrow">
      <hgroup class="for-readers">
        <h1>"Here to read a mystery?"</h1>
        <p>"Sign in or create an account, and you'll go straight on to the book."</p>
      </hgroup>
      <SignInForm/>
    </main>
  } else {
    <main class="flow welcome">
      <div class="stack">
        <hgroup>
          <h1>"Who do your readers think did it?"</h1>
          <p>
            "Test readers name their suspect after each chapter. You see when the solution leaks, and whether your false trails work."
          </p>
        </hgroup>
        <Preview/>
        <a href="/example">"Explore this example"</a>
      </div>
      <SignInForm/>
    </main>
  }
}

view Preview() {
  live found = DraftFindings(example.file())

  <ChartFrame chapter_count={@found.file.chapter_count()}>
    <Chart found={@found} measure={:readers} selected={none} on.select={router.push("/example")}/>
  </ChartFrame>
}
