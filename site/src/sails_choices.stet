// Which sails a form offers.
import ../../src/sails { Sails }

// Those in use, and those that are already chosen even if they've been retired. An old reading can
// then keep its sails, and any other form can say what's wrong when it's sent.
pub fn offered(all_sails: [Sails], chosen_id: Str = "") -> List<Sails> {
  all_sails.filter(it => not it.is_retired or it.id == chosen_id)
}

// The options of a select that starts blank.
pub view SailsOptions(choices: List<Sails>) {
  <option value="">"Choose…"</option>
  for sails in choices { <option value={sails.id}>{sails.name}</option> }
}
