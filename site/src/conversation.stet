// The private messages about a drawing.
import avatar { Avatar }
import icons { Icon }
import widgets/relative_time { RelativeTime }
import ../../share/artwork { Decision }
import ../../src/talk { Remark }
import ./layout { TextArea }

pub view Conversation(drawing_id: Text, remarks: [Remark]) {
  <div class="panel">
    <hgroup>
      <h2>"Messages"</h2>
      <p><Icon name={icons.lock}/>" Only the artist, the owner and the host can read these."</p>
    </hgroup>
    <ul class="pieces">
      for i, remark in remarks key i { <li><RemarkBody remark={remark}/></li> }
    </ul>
    <form
      on.submit={
        await Server.talk.send(drawing_id, form)
        form.reset()
      }
    >
      <TextArea label="Your message" name="text"/>
      <footer><button>"Send"</button></footer>
    </form>
  </div>
}

pub view RemarkBody(remark: Remark, children: view()) {
  <Avatar name={remark.author}/>
  <div class="remark">
    <span>
      <strong>
        {remark.author}
        if remark.decision is some(decision) { " {in_the_past(decision)}" }
      </strong>
      <small>" · " <RelativeTime at={remark.sent_at} is_past={true}/></small>
    </span>
    if not remark.text.is_blank() { <p class="prose">{remark.text}</p> }
    children()
  </div>
}

table in_the_past(decision: Decision) -> Str {
  :acknowledge => "acknowledged it"
  :reclassify  => "changed its kind and acknowledged it"
  :dispute     => "disputed it"
  :turn_down   => "turned it down"
  :withdraw    => "withdrew it"
}
