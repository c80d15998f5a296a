// Taktwerk builds operator screens, and plans how they read their controller.
import ./views/editor { Editor }

view Page() {
  <main class="flow"><Editor/></main>
}
