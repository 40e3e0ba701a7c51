// The bar along the top of every screen.
import icons { Icon }

pub view Masthead(children: view()) {
  <header class="masthead">
    <span class="name"><Icon name={icons.pencil_line}/><span>"Draw the Trend First"</span></span>
    children()
  </header>
}
