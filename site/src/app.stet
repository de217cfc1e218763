import ./dashboard { Dashboard }
import ./windshield { Windshield }

view Page() {
  <main class="stage dark">
    <Windshield/>
    <Dashboard/>
  </main>
}
