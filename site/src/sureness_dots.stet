import ../../share/guess { Sureness }

// How sure someone was, in words and as up to five filled dots.
pub view SurenessDots(sureness: Sureness) {
  <span class="sureness">
    <span>{sureness.label}</span>
    <Dots sureness={sureness}/>
  </span>
}

pub view Dots(sureness: Sureness) {
  <span class="dots" aria-hidden="true">
    for step in Sureness.all { <i class.filled={step.level <= sureness.level}></i> }
  </span>
}
