import auctionsheet { Checked }

pub fn report(settings: any Checked) -> List<Text> {
  auctionsheet.check(settings).map(problem => "{problem}")
}
