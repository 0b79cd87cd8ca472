// The bar and the navigation around every screen.
import icons { Icon }

pub view Frame(children: view()) {
  <div class="shell">
    <header>
      <a class="brand" href="/"><Icon name={icons.cooking_pot}/>"Party Pots"</a>
    </header>
    <main class="flow">children()</main>
  </div>
}
