// One claim. The policyholder and the staff see the same screen, each with their own buttons.
import locale
import ../../src/overview
import ./items_table { ItemsTable }
import ./layout { Shell }

view ClaimScreen(id: Text) at "/claims/{id}" in Shell {
  live file = await Server.overview.of_claim(id)

  <title>"Claim {@file.reference}"</title>
  <main class="flow claim">
    <header>
      <hgroup>
        <h1>"{@file.loss.cause.label} at {@file.loss.address}"</h1>
        <p>"{@file.holder} · {locale.date(@file.loss.date)} · {@file.reference}"</p>
      </hgroup>
    </header>
    <ItemsTable file={@file}/>
  </main>
}
