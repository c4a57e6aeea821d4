// A game in which the player predicts when the rhythms in a waiting car will next strike together.
import ./panel { Panel }
import ./timeline { Timeline }

view Page() {
  <div class="page dark">
    <main class="car">
      <Timeline/>
      <Panel/>
    </main>
  </div>
}
