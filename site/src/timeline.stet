// A claim's messages and history, with the newest first.
import avatar { Avatar }
import calls
import widgets/relative_time { RelativeTime }
import ../../share/typed_text { undirected }
import ../../src/history { Line, Timeline }
import ./typed { Typed }

pub view TimelineView(id: Text, timeline: Timeline, is_newest: Bool) {
  if is_newest {
    <form
      class="composer"
      on.submit={
        await Server.history.write(id, form)
        form.reset()
      }
    >
      <div>
        <label>
          "Message"
          <textarea
            name="message"
            rows="2"
            placeholder="The policyholder and the claims staff can all read this."
            required
          ></textarea>
        </label>
      </div>
      <div class="row">
        <button class="primary">"Send the message"</button>
        if timeline.unanswered_id is some(latest_id) { <SkipButton id={id} latest_id={latest_id}/> }
      </div>
    </form>
  } else {
    <a href="/claims/{id}?show=messages">"Back to the newest"</a>
  }
  <ol class="timeline">
    for line in timeline.lines { <TimelineRow line={line}/> }
  </ol>
  if timeline.older is some(cursor) {
    <a href="/claims/{id}?show=messages&older={cursor}">"Older"</a>
  }
}

view SkipButton(id: Text, latest_id: Text) {
  live decision = calls.deciding_on(latest_id)

  <button type="button" on.click={await Server.history.skip_reply(id, @decision.seen)}>
    "No reply is needed"
  </button>
}

view TimelineRow(line: Line) {
  <li class="with-icon">
    <Avatar name={undirected(line.author)}/>
    <div class.message={line.is_message}>
      if line.is_message {
        <strong><Typed text={line.author}/></strong>
        <p class="prose"><Typed text={line.text}/></p>
      } else {
        <p><strong><Typed text={line.author}/></strong>" {undirected(line.text)}"</p>
      }
      <small><RelativeTime at={line.at} is_past={true}/></small>
    </div>
  </li>
}
