// A long page that lies over the road, and scrolls under the visor.
pub view Sheet(children: view(), ...article) {
  <article class="cover" tabindex="-1" autofocus ...>
    <div class="sheet">children()</div>
  </article>
}
