// What stands for what: the label of each place, and the texture of each department. The map, the
// key and the description all read it from here.
import ./braille { Code }
import ./labels { Label }
import ./store { Store }
import ./textures { Texture }

pub data Legend { labels: List<Label>, textures: List<Texture> }

pub fn Legend.new(store: Store, code: Code) -> Legend {
  Legend { labels: labels.assign(store.places, code), textures: textures.assign(store) }
}
