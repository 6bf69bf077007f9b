// The sand sea that the dunes come from, far to the north.

pub view Horizon() {
  <svg class="horizon" viewBox="0 0 1320 100" preserveAspectRatio="none" aria-hidden="true">
    <path
      fill="#d9a583"
      d="M0 100V62Q70 58 150 36Q185 62 250 66Q360 60 440 44Q480 66 560 70Q690 64 770 34Q815 64 890 68Q990 66 1050 54Q1100 76 1320 78V100Z"
    />
    <path
      fill="#dfae80"
      d="M0 100V74Q30 84 90 84Q230 80 310 58Q345 82 420 86Q560 84 630 68Q670 86 760 87Q880 84 940 72Q990 88 1320 88V100Z"
    />
    <path
      fill="#c48f78"
      d="M310 58Q345 82 420 86Q360 90 330 88Q326 70 310 58M630 68Q670 86 760 87Q690 91 650 89Q646 76 630 68M940 72Q975 84 1040 86Q990 90 958 89Q954 78 940 72"
    />
    <path fill="#8d8180" d="M1182 88H1188L1230 97H1140Z"/>
  </svg>
}
