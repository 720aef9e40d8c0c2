// The drawing for each favor.
import ../rules/favors { Favor }
import ./labors
import ./mishaps
import ./occasions
import ./outings
import ./shelter

pub view Scene(favor: Favor, label: Str) {
  <svg class="scene" viewBox="0 0 480 300" role="img" aria-label={label} data-scene={favor.name}>
    <g class="ink">
      match favor {
        :van => <mishaps.Van/>
        :coat => <mishaps.Coat/>
        :guitar => <mishaps.Guitar/>
        :goldfish => <mishaps.Goldfish/>
        :couch => <shelter.Couch/>
        :cat => <shelter.Cat/>
        :hospital => <shelter.Hospital/>
        :rent => <shelter.Rent/>
        :thesis => <labors.Thesis/>
        :piano => <labors.Piano/>
        :haircut => <labors.Haircut/>
        :cake => <labors.Cake/>
        :calculus => <labors.Calculus/>
        :bail => <outings.Bail/>
        :airport => <outings.Airport/>
        :ticket => <outings.Ticket/>
        :tuxedo => <occasions.Tuxedo/>
        :amplifier => <occasions.Amplifier/>
        :toast => <occasions.Toast/>
        :lessons => <occasions.Lessons/>
      }
    </g>
  </svg>
}
