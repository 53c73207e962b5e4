// A dialog for news that the player mustn't miss, such as why a street wasn't added.
import widgets/dialog

data News { title: Text, detail: Text }

var news: News? = none

pub fn show(title: Str, detail: Str) { @news = News { title, detail } }

pub fn close() { @news = none }

pub view Notice() {
  if @news is some(news) {
    <dialog.Dialog class="notice" aria-label={news.title} on.close={close()}>
      <h2>{news.title}</h2>
      <p>{news.detail}</p>
      <footer><button class="primary" on.click={close()}>"OK"</button></footer>
    </dialog.Dialog>
  }
}
