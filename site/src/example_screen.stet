// The findings for the made-up book, which anyone may look at.
import ./example
import ./findings/overview { Findings }
import ./layout { Layout, TopBar }

view ExampleScreen() at "/example" in Layout {
  live file = example.file()

  <title>"An example"</title>
  <TopBar><a class="button primary" href="/">"Try it"</a></TopBar>
  <main class="flow">
    <hgroup>
      <h1>{example.title}</h1>
      <p>"A made-up book with ten made-up readers, as its authors would see it."</p>
    </hgroup>
    <Findings file={@file}/>
  </main>
}
