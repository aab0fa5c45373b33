// The small pictures that stand for things and meanings.
import icons { Drawing, Icon }
import ../rules/things { Thing }
import ../rules/villagers { Meaning }

pub table meaning_icon(meaning: Meaning) -> Drawing {
  :dinner  => icons.utensils
  :wedding => icons.heart
  :flood   => icons.droplets
  :fire    => icons.flame
  :wolf    => icons.paw_print
  :storm   => icons.zap
  :funeral => icons.skull
}

pub table thing_icon(thing: Thing) -> Drawing {
  :churn                    => icons.milk
  :horseshoe                => icons.omega
  :soup_pot                 => icons.cooking_pot
  :copper_pan or :bowl      => icons.soup
  :anvil                    => icons.anvil
  :barrel or :cider_vat     => icons.barrel
  :watering_can or :scuttle => icons.paint_bucket
  :trough or :font          => icons.bath
  :shears                   => icons.scissors
  :wheel                    => icons.ship_wheel
  :scoop                    => icons.shovel
  :slab                     => icons.stone
  :crowbar                  => icons.pickaxe
  :helmet                   => icons.hard_hat
  :anchor                   => icons.anchor
  :school_bell or :hermitage_bell or :tower_bell or :abbey_bell or :chapel_bell => icons.bell
}

pub view Token(meaning: Meaning) {
  <span class="token means-{meaning.name}"><Icon name={meaning_icon(meaning)}/></span>
}
