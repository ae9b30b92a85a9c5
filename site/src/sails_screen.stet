// The boat's sail combinations.
import ../../src/sails
import ./layout { Layout }

view SailsScreen() at "/" in Layout {
  live all_sails = await Server.sails.list()

  <header>
    <h1>"Sails"</h1>
    <button on.click={Server.sign_out("/")}>"Sign out"</button>
  </header>
  if @all_sails.is_empty() { <p class="empty">"No sails have been listed yet."</p> }
  <ul class="list">
    for listed in @all_sails { <li>{listed.name}</li> }
  </ul>
}
