// The three stages of a download. They work at the same time on different pieces, so the slowest
// one sets the pace.
must not panic

pub type Stage = packing | sending | unpacking

// How long each stage takes, for one piece or for a whole download.
pub data Times { packing: Duration = 0s, sending: Duration = 0s, unpacking: Duration = 0s }

pub fn Times.of(self, stage: Stage) -> Duration {
  match stage {
    :packing => @packing
    :sending => @sending
    :unpacking => @unpacking
  }
}

// A tie goes to sending, and then to packing.
pub fn Times.limit(self) -> Stage {
  claim every stage: Stage { @of(stage) <= @of(result) }

  if @sending >= max(@packing, @unpacking) { return :sending }
  if @packing >= @unpacking { :packing } else { :unpacking }
}

pub fn Times.slowest(self) -> Duration {
  claim result == max(@packing, max(@sending, @unpacking))

  @of(@limit())
}

pub fn Times.total(self) -> Duration { @packing + @sending + @unpacking }

pub fn Times.add(edit self, more: Times) {
  @packing += more.packing
  @sending += more.sending
  @unpacking += more.unpacking
}
