// The first screen, which lists a policyholder's claims.
import locale
import ../../src/claims
import ./layout { Shell }

view HomeScreen() at "/" in Shell {
  live mine = await Server.claims.mine()

  <title>"Your claims"</title>
  <main class="flow">
    <header>
      <h1>"Your claims"</h1>
      <a class="button primary" href="/report">"Report a loss"</a>
    </header>
    for summary in @mine {
      <a class="card claim-card" href="/claims/{summary.id}">
        <h2>{summary.loss.cause.label}</h2>
        <p class="muted">"{locale.date(summary.loss.date)} · {summary.loss.address}"</p>
      </a>
    }
  </main>
}
