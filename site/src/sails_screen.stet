// The boat's sail combinations.
import ../../src/sails
import ./layout { Shell }

view SailsScreen() at "/" in Shell {
  live all_sails = await Server.sails.list()

  <header>
    <h1>"Sails"</h1>
  </header>
  if @all_sails.is_empty() { <p class="empty">"No sails have been listed yet."</p> }
  <ul class="list">
    for listed in @all_sails { <li>{listed.name}</li> }
  </ul>
}
