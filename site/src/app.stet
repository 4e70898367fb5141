// A game in which the player draws a bicycle's front track, to roll its back wheel over clay.
import ./levels
import ./ride { Ride }
import ./yard_view { YardView }

view Page() {
  level = levels.all[0]

  <main class="dark">
    <header>
      <h1>"The Back Wheel’s Story"</h1>
      <h2>{level.title}</h2>
      <p class="story">"“{level.story}”"</p>
    </header>
    <div class="stage"><YardView ride={Ride(level.yard)}/></div>
  </main>
}
