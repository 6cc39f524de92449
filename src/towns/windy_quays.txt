
                  <<<<<<<<<<<<<<<<<<<<<<<<<<<<<<<<<<<<<<<<<<<<<
                  <<<<<<<<<<<<<<<<<<<<<<<<<<<<<<<<<<<<<<<<<<<<<
                  <<<<<<<<<<<<<<<<<<<<<<<<<<<<<<<<<<<<<<<<<<<<<
    ^^^^^^^^^^    <<<<<<<<<<<<<<<<<<<<<<<<<<<<<<<<<<<<<<<<<<<<<            r
 ^^^^^^^^^^^^^^^^ <<<<<<<<<<<<<<<<<<<<<<<<<<<<<<<<<<<<<<<<<<<<<   ^^^^^^^^^^^^^^
  ;;;;;;;;;;;;;;  <<<<<<<<<<<<<<<<<<<<<<<<<<<<<<<<<<<<<<<<<<<<<    ,,,,,,,,,,,,
  ;;oo;;oo;;oo;;                                                   ,,,oo,,oo,,,
  ;;;;;;;;;;;;;;                              T                    ,,,,,,,,,,,,
  ;;;;;;;;;;;;;;                       ^^^^^^^^^^                  ,,,,,,,,,,,,
  ;;oo;;oo;;oo;;y                       ::::::::                 b ,T,oo,,oo,,,
  ;;;;;;;;=========                     :::oo:::                =========,,,,,,
  ;;;;;;;;;;;;;;     <<<<<<<<<<<<<<<<<  ::::::::        r          ,,,,,,,,,,,,
  ;;;;;;;;;;;;;;     <<<<<<<<<<<<<<<<<  ::::::::   ===========     ,,,,,,,,,,,,
  ;;;;;;;;;;;;H;  T  <<<<<<<b<<<<<<<<<  ::g::::: ##           ##   ,,,,,,,,,,,,
#######.....#########    ========    ##############           ##################
#.........###########~~~~~~~##~~~~~~~##############~~~~~~~~~~~##################
#.g.....#############~~~~~~~##~~~~~~~##############~~~~~~~~~~~##################
################################################################################
