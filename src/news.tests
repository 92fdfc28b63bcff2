import server/scenarios { checkpoint, last_as_reply, wait }
import ./account { joined }
import ./history
import ./main { play }
import ./people { adjuster_with }
import ./samples { claim_with, sofa }
import ./signing { accept_and_sign }

test "a policyholder is mailed about a reply and a signature, and not a refused one"
    with scenarios {
  play(() => {
    (ann, jo, sam) = (joined("ann"), adjuster_with("jo", 100), adjuster_with("sam", 5_000))
    (id, since) = (claim_with(ann, [sofa]), checkpoint())
    ann.send(Server.history.write(id, "Is there any news?"))
    expect accept_and_sign(jo, id) fails _
    wait(30s)
    expect since.outgoing_calls("MAIL ann@example.com").is_empty()

    jo.send(Server.history.write(id, "Sam will sign it today."))
    wait(30s)
    accept_and_sign(sam, id)
    wait(30s)
    letters = since.outgoing_calls("MAIL ann@example.com")
    latest = last_as_reply(letters).body
    expect letters.size == 2 and latest.starts_with("A settlement has been signed")
    expect latest.contains("https://app.example/claims/{id}") and not latest.contains("$")
  })
}
