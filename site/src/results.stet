// The cars that were found, a page at a time.
import extra/data_table/pagination { Pagination }
import ./appraisals { Appraisal }
import ./car_card { CarCard }

const page_size = 24

pub view Results(found: [Appraisal], edit page: Int) {
  live page_count = max(1, found.size.ceil_div(page_size))

  // The page comes from the address, so it can be any number.
  live current = @page.clamp(1, @page_count)
  live start = (@current - 1) * page_size

  fn turn_to(number: Int) {
    @page = number
    Window.focus("result-count")
  }

  <ol>
    for appraisal in found[@start..min(@start + page_size, found.size)] key appraisal.car.id {
      <CarCard appraisal={appraisal}/>
    }
  </ol>
  if @page_count > 1 {
    <Pagination class="pages" page={@current} page_count={@page_count} on.change={turn_to(value)}/>
  }
}
