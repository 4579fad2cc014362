// Gives each company a color, which is the same on every screen.
import ./maintainer { Employer }
import ./name_comparison { comparison_key }
import ./state { State, Viewer }

// style.css has the colors, from 1 to this. Independents get 0.
const color_count = 7

pub type Colors { company_keys: List<Text> }

pub fn Colors.new(db: State, viewer: Viewer) -> Colors {
  var company_keys = List<Text>()
  for _, saved in db.all_maintainers(viewer) {
    :company(name) = saved.employer else continue
    key = comparison_key(name)
    if not company_keys.has(key) { company_keys.push(key) }
  }

  Colors { company_keys }
}

pub fn Colors.of(self, employer: Employer) -> Int {
  :company(name) = employer else return 0

  // A company on an old roll may have no maintainers left.
  position = @company_keys.find(comparison_key(name)) else @company_keys.size
  position % color_count + 1
}
