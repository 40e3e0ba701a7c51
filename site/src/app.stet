// Draw the Trend First: an article whose charts the reader has to finish before seeing the truth.
import site
import widgets/dialog
import widgets/toasts
import ./article { Article }
import ./reader
import ./saltmere

const config = site.Config { base: "./" }

view Page() {
  <Article key={reader.book.reader} lesson={saltmere.article}/>
  <dialog.ConfirmDialog/>
  <toasts.ToastList/>
}
