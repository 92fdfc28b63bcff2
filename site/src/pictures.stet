// The icons and badges that several screens use.
import icons { Icon }
import ../../share/losses { Cause, Status }
import ../../share/terms { Category }
import ../../src/overview { Entry }

pub view CategoryIcon(category: Category) {
  live icon = match category {
    :furniture => icons.sofa
    :electronics => icons.tv
    :appliances => icons.washing_machine
    :clothing => icons.shirt
    :textiles => icons.bed_double
    :kitchenware => icons.cooking_pot
    :books => icons.book_open
    :valuables => icons.gem
    :hobbies => icons.bike
    :other => icons.box
  }

  <span class="tile"><Icon name={@icon}/></span>
}

pub view CauseIcon(cause: Cause) {
  live icon = match cause {
    :burst_pipe => icons.droplets
    :leak => icons.droplet
    :fire => icons.flame
    :storm => icons.cloud_lightning
    :break_in => icons.door_open
    :other => icons.house
  }

  <span class="tile"><Icon name={@icon}/></span>
}

pub view StatusBadge(status: Status) {
  <span
    class="badge"
    class.warning={status is :in_review}
    class.primary={status is :ready}
    class.success={status is :settled}
  >
    {status.label}
  </span>
}

pub view StageBadge(entry: Entry) {
  match entry.item.ruling {
    some(:declined(_)) => <span class="badge danger">"Declined"</span>
    some(_) if entry.settlement is not none => <span class="badge success">"Settled"</span>
    some(:accepted) => <span class="badge primary">"Accepted"</span>
    some(:corrected(_)) => <span class="badge primary">"Corrected"</span>
    none if entry.item.is_sent() => <span class="badge warning">"Waiting"</span>
    none => <span class="badge">"Not sent"</span>
  }
}
