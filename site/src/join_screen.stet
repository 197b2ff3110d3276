// Where a draft's code or link leads. It tells someone what being a test reader involves.
import icons { Icon }
import router
import ../../src/joining
import ./layout { Shell }
import ./wording { listed }

view JoinScreen(code: Text) at "/join/{code}" in Shell {
  live offer = await Server.joining.offer(code)

  <title>{@offer.title}</title>
  <main class="flow narrow">
    <section class="card stack">
      <hgroup>
        <p>"You're invited to be a test reader of"</p>
        <h1>{@offer.title}</h1>
        <p>"by {listed(@offer.authors)}"</p>
      </hgroup>
      <ul>
        <li><Icon name={icons.book_open}/>"Read your paper copy, and stop after each chapter."</li>
        <li><Icon name={icons.search}/>"Say whom you suspect, and how sure you are."</li>
        <li><Icon name={icons.stamp}/>"Each report is final, so there's no going back."</li>
        <li>
          <Icon name={icons.eye_off}/>"The authors see your name and reports. Other readers don't."
        </li>
      </ul>
      <div>
        if @offer.is_reader {
          <a class="button primary" href="/read/{@offer.book_id}">"Carry on reading"</a>
        } else {
          <button
            class="primary"
            on.click={
              draft_id = await Server.joining.join(code)
              router.replace("/read/{draft_id}")
            }
          >
            "Join as a test reader"
          </button>
        }
      </div>
    </section>
  </main>
}
