// Phone Power Tree: what each component of a phone costs its battery, and what rewiring would gain.
import icons { Icon }
import widgets/tabs
import ./diagram/diagram { Diagram }
import ./summary { ActivityTabs, Summary }

view Page() {
  <div class="app">
    <header class="masthead">
      <h1><Icon name={icons.battery_charging}/>"Phone Power Tree"</h1>
    </header>
    <main>
      <div class="bench">
        <Summary/>
        <section class="sheet" aria-label="Power tree">
          <ActivityTabs/>
          <tabs.Panel id="activities"><Diagram/></tabs.Panel>
        </section>
      </div>
    </main>
  </div>
}
