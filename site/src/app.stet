import ./windshield { Windshield }

view Page() {
  <main class="stage dark"><Windshield/></main>
}
