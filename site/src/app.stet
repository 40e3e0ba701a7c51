// Draw the Trend First: an article whose charts the reader has to finish before seeing the truth.
import site
import widgets/toasts
import ./article { Article }
import ./saltmere

const config = site.Config { base: "./" }

view Page() {
  <Article lesson={saltmere.article}/>
  <toasts.ToastList/>
}
