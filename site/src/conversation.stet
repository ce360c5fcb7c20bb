// The private messages about a drawing.
import avatar { Avatar }
import icons { Icon }
import widgets/relative_time { RelativeTime }
import ../../share/artwork { Decision }
import ../../src/desks { News }
import ../../src/talk { Remark }
import ./layout { Empty, TextArea }

pub view Conversation(drawing_id: Text, remarks: [Remark]) {
  <div class="panel">
    <hgroup>
      <h2>"Messages"</h2>
      <p><Icon name={icons.lock}/>" Only the artist, the owner and the host can read these."</p>
    </hgroup>
    <ul class="pieces">
      for i, remark in remarks key i { <li><RemarkBody remark={remark}/></li> }
    </ul>
    <form
      on.submit={
        await Server.talk.send(drawing_id, form)
        form.reset()
      }
    >
      <TextArea label="Your message" name="text"/>
      <button>"Send"</button>
    </form>
  </div>
}

pub view LatestNews(news: [News]) {
  <div class="panel">
    <h2>"Latest messages"</h2>
    <ul class="pieces">
      for i, item in news key i {
        piece = item.piece
        <li class="tile">
          <RemarkBody remark={item.remark}>
            <small>
              <a class="tile-link" href="/battles/{piece.battle_id}/drawings/{piece.id}">
                "{piece.character}, by {piece.artist}"
              </a>
            </small>
          </RemarkBody>
        </li>
      }
    </ul>
    if news.is_empty() {
      <Empty title="All quiet">"Notes about drawings will show up here."</Empty>
    }
  </div>
}

view RemarkBody(remark: Remark, children: view()) {
  <Avatar name={remark.author}/>
  <div class="remark">
    <span>
      <span class="badge">{remark.author_part.label}</span>
      " "
      <strong>
        {remark.author}
        if remark.decision is some(decision) { " {in_the_past(decision)}" }
      </strong>
      <small>" · " <RelativeTime at={remark.sent_at} is_past={true}/></small>
    </span>
    if not remark.text.is_blank() { <p class="prose">{remark.text}</p> }
    children()
  </div>
}

table in_the_past(decision: Decision) -> Str {
  :acknowledge => "acknowledged it"
  :reclassify  => "changed its kind and acknowledged it"
  :dispute     => "disputed it"
  :turn_down   => "turned it down"
  :withdraw    => "withdrew it"
}
