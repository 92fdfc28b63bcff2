import calls { Seen }
import test_tabs { css }
import server/scenarios { TestClient, anonymous }
import ./account { joined }
import ./claims
import ./listing { entries_of }
import ./main { play }
import ./people { adjuster_with }
import ./rulings { accept_all }
import ./samples { claim_with, sofa, television }

const png_start: List<u8> = [0x89, 'P', 'N', 'G', 13, 10, 26, 10, 0, 0, 0, 13, 'I', 'H', 'D', 'R']

pub fn upload(bytes: [u8] = png_start) -> calls.Upload<10_000_000> {
  calls.Upload { client_file_name: "a.png", client_content_type: "image/png", bytes }
}

// Returns the photo's address.
pub fn add_photo(holder: TestClient, id: Str, item_id: Str, bytes: [u8] = png_start) -> Text {
  holder.send(Server.photos.add(id, item_id, upload(bytes)))
  entry = entries_of(holder, id).first_where(it => it.id == item_id) else panic("it's listed")
  "/photos/{id}/{item_id}/{entry.photo_ids.last() else panic("it was added")}"
}

test "only the policyholder and staff can see a photo" with scenarios {
  play(() => {
    (ann, jo) = (joined("ann"), adjuster_with("jo", none))
    id = claim_with(ann, [sofa])
    address = add_photo(ann, id, entries_of(ann, id)[0].id)
    expect [ann, jo, joined("bo"), anonymous()].map(it => it.get(address).status())
      == [200, 200, 404, 401]
  })
}

test "only the policyholder adds or removes photos, and a ruling keeps them" with scenarios {
  play(() => {
    (ann, jo) = (joined("ann"), adjuster_with("jo", none))
    id = claim_with(ann, [sofa])
    item_id = copy entries_of(ann, id)[0].id
    expect add_photo(jo, id, item_id) fails e and e.kind is :forbidden
    expect add_photo(ann, id, item_id, "<script>") fails e
      and e.message.starts_with("Choose a JPEG")
    for _ in 0..8 { _ = add_photo(ann, id, item_id) }
    expect add_photo(ann, id, item_id) fails e and e.message == "An item can have up to 8 photos."

    removing = Server.photos.remove(id, item_id, entries_of(ann, id)[0].photo_ids[0])
    expect jo.send(removing) fails e and e.kind is :forbidden
    accept_all(jo, id)
    expect ann.send(removing) fails e and e.message.ends_with("its photos stay on file.")
  })
}

test "a photo goes when its item or its claim does" with scenarios {
  play(() => {
    ann = joined("ann")
    id = claim_with(ann, [])
    item_ids = [sofa, television].map(it => ann.send(Server.listing.add(id, it)))
    addresses = item_ids.map(it => add_photo(ann, id, it))
    expect entries_of(ann, id).map(it => it.photo_ids.size) == [1, 1]
    ann.send(Server.listing.remove(id, item_ids[0], Seen.of(entries_of(ann, id)[0].item)))
    expect addresses.map(it => ann.get(it).status()) == [404, 200]
    ann.send(Server.claims.discard(id, Seen.of([copy item_ids[1]])))
    expect ann.get(addresses[1]).status() == 404
  })
}

test "a policyholder adds a photo and removes it" with scenarios, test_tabs {
  play(() => {
    ann = joined("ann")
    tab = ann.open_tab("/claims/{claim_with(ann, [sofa])}")
    tab.click("Photos of Sofa")
    tab.add_file("sofa.png", "image/png", png_start)
    tab.type(css("input[type=file]"), "sofa.png")
    expect ann.get(tab.attribute(css(".thumbnail img"), "src") else "").status() == 200
    expect tab.is_visible("Furniture · 3 years old · 1 photo")
    tab.click("Remove this photo")
    expect tab.count(css(".thumbnail")) == 0
  })
}
