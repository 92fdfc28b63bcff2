// How what people typed is drawn, so that it can't reorder the app's own words and figures.
import notices { Notices }
import ../../share/belongings { Belonging }
import ../../share/items { Listing }
import ../../share/typed_text { undirected }

// The `bdi` lets Hebrew or Arabic read right to left, without taking along a number beside it.
pub view Typed(text: Str) { <bdi>{undirected(text)}</bdi> }

pub view BelongingTitle(belonging: Belonging) {
  <Typed text={belonging.description}/>
  if belonging.quantity > 1 { " × {belonging.quantity}" }
}

pub view ListingTitle(listed: Listing) {
  match listed {
    :belonging(belonging) => <BelongingTitle belonging={belonging}/>
    :receipt(receipt) => {
      "Receipt for " <Typed text={receipt.settled.description}/>
    }
  }
}

// A form quotes a change that was made elsewhere. This draws just the notices that would be
// reordered by what they quote, and leaves the rest to Stet.
pub view QuotingNotices() {
  <Notices>
    view show(notice) {
      if undirected(notice.text) != notice.text {
        <small class="field-error">
          "{undirected(notice.text)} " <notices.Buttons notice={notice}/>
        </small>
      }
    }
  </Notices>
}
