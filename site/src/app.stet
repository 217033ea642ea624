// A large-print wall calendar that's filled in from everyday sentences.
import site
import widgets/toasts
import ./state/settings
import ./views/notices { Notices }
import ./views/writing { NewLine }
import ./views/lines { Lines }
import ./views/masthead { Masthead }
import ./views/month { Month }

const config = site.Config { base: "./" }

view Page() {
  <div class="page" data-points={settings.size.points}>
    <Masthead/>
    <main>
      <NewLine/>
      <Notices/>
      <Month/>
      <Lines/>
    </main>
    <toasts.ToastList/>
  </div>
}
