


                ^^^^^^^^^^                          ^^^^^^^^
             ^^^^^^^^^^^^^^^^                    ^^^^^^^^^^^^^^
              ;;;;;;;;;;;;;;                      ,,,,,,,,,,,,           y
              ;;oo;;oo;;oo;;g                    b,,,ooT,oo,,,         ^^^^^^
              ;;;;;;;;=========               ==========,,,,,,      ^^^^^^^^^^^^
              ;;;;;;;;;;;;;;                      ,,,,,,,,,,,,       ::::::::::
   ^^^^^      ;;ooT;oo;;oo;;                      ,,,oo,,oo,,,       ::oo::oo::
^^^^^^^^^^^  ========;;;;;;;                      ,,,,,,,,,,,,       ::::::::::
 :::::::::    ;;;;;;;;;;;;;;                      ,,,,,,,========    ::::::::::
 :::::oo::    ;;oo;;oo;;oo;;       T    r         ,,,oo,,oo,,,       ::oo::oo::
 :::::::::    ;;;;;;;;;;;;;;     ============     ,,,,,,,,,,,,       ::::::::::
 ::H::::::    ;;;;;;;;;;;;;;   ##            ##   ,,,,,,,,,,,,       ::::::::::
#################################            #####################.....#########
#################################~~~~~~~~~~~~#######################..........##
#################################~~~~~~~~~~~~#########################......r.##
################################################################################
