// How a repair or a person is named, on any screen.
import ../../src/people { NameTag }

pub view RepairName(number: Int, title: Str) {
  <span class="repair-number">"#{number}"</span>" {title}"
}

pub view RepairLink(number: Int, title: Str) {
  <a href="/repairs/{number}"><RepairName number={number} title={title}/></a>
}

// This is for where there can be no markup, such as a dialog's title.
pub fn repair_name(number: Int, title: Str) -> Text { "#{number} {title}" }

pub fn with_trade(tag: NameTag) -> Text {
  if tag.trade.is_blank() { copy tag.name } else { "{tag.name}, {tag.trade}" }
}
