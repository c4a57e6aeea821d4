// A game in which the player predicts when the rhythms in a waiting car will next strike together.
import ./panel { Panel }
import ./scene/scene { Scene }
import ./timeline { Timeline }

view Page() {
  <div class="page dark">
    <main class="car">
      <Scene/>
      <Timeline/>
      <Panel/>
    </main>
  </div>
}
