// How what people typed is drawn, so that it can't reorder the app's own words and figures.
import notices { Notices }
import ../../share/belongings { Belonging }
import ../../share/items { Listing }
import ../../share/typed_text { undirected }

// The `bdi` lets Hebrew or Arabic read right to left, without taking along a number beside it.
pub view Typed(text: Str) { <bdi>{undirected(text)}</bdi> }

pub view ListingTitle(listed: Listing) {
  name = listed.name()

  {name.prefix} <Typed text={name.typed}/>
  if listed is :belonging(belonging) and belonging.quantity > 1 { " × {belonging.quantity}" }
}

pub view BelongingTitle(belonging: Belonging) { <ListingTitle listed={:belonging(belonging)}/> }

// A form quotes a change that was made elsewhere. This draws just the notices that would be
// reordered by what they quote, and leaves the rest to Stet.
pub view QuotingNotices() {
  <Notices>
    view show(notice) {
      if undirected(notice.text) != notice.text {
        <small class="field-error">
          "{undirected(notice.text)} " <notices.Buttons notice={notice}/>
        </small>
      }
    }
  </Notices>
}
