// How the reader is looking at the chart.
import ./edition
import ./halftone { Layout }
import ./orders { Order }

pub var order = Order.time
pub live layout = Layout(edition.attempts, @order)

pub fn sort_by(chosen: Order) { @order = chosen }
