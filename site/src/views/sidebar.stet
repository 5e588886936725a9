import widgets/tabs
import ./advice { Advice }
import ./label_settings { LabelSettings }
import ./outlines { Outlines }
import ./settings { CaptionSettings, PageSettings }

table Tab | label: Str {
  arrange | "Arrange"
  labels  | "Labels"
  page    | "Page"
  caption | "Caption"
}

pub view Sidebar() {
  var tab = Tab.arrange

  <aside>
    <tabs.Tabs
      id="tools"
      aria-label="Tools"
      items={Tab.all}
      selected={@tab}
      on.select={@tab = value}
    >
      view label(it) { {it.label} }
    </tabs.Tabs>
    <tabs.Panel id="tools">
      match @tab {
        :arrange => {
          <Outlines/>
          <Advice/>
        }
        :labels => <LabelSettings/>
        :page => <PageSettings/>
        :caption => <CaptionSettings/>
      }
    </tabs.Panel>
  </aside>
}
