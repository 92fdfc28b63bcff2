// The icons that stand for categories.
import icons { Icon }
import ../../share/terms { Category }

pub view CategoryIcon(category: Category) {
  live icon = match category {
    :furniture => icons.sofa
    :electronics => icons.tv
    :appliances => icons.washing_machine
    :clothing => icons.shirt
    :textiles => icons.bed_double
    :kitchenware => icons.cooking_pot
    :books => icons.book_open
    :valuables => icons.gem
    :hobbies => icons.bike
    :other => icons.box
  }

  <span class="tile"><Icon name={@icon}/></span>
}
