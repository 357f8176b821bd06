// The moves that change the whole scene. Each first ends whatever was going on.
import ./holding
import ./news
import ./trial
import ./works

pub fn visit(index: Int) {
  if index == works.ford_index { return }
  interrupt()
  works.visit(index)
}

fn interrupt() {
  holding.cancel()
  trial.call_back()
  news.clear()
}
