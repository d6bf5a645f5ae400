// The order that the reader has put the rows in, and where that leaves them on the chart.
import ./halftone { Layout }
import ./lettering { lettering_for }
import ./orders { Order }
import ./ruler
import ./shown
import ./spotlight

pub var order = Order.time
pub live lettering = lettering_for(ruler.scale)
pub live layout = Layout(shown.attempts, @order, @lettering)

pub fn sort_by(chosen: Order) {
  @order = chosen
  spotlight.put_out()
}
