                                            #
                                          #####     >>>>>>
                                        #########   >>>>>>
       y                                ###...###   >>>>>>        y
   ^^^^^^^^                             ###...###   >>>>>> ^^^^^^^^^^^
^^^^^^^^^^^^^^                     *    #########   >>>>>>  ;;;;;;;;;
 ::::::::::::                           ,,,,,,,,,   >>>>>>  ;oo;;oo;;
 :::oo::oo:::         g      T          ,,,,,,,,,           ;;;;;;;;;
 ::::::::::::       ^^^^^^^^^^^         ,,,,,,,,,         b ;;;;T;;;;
 ::::::::::::        ;;;;;;;;;          ,,,,,,,,,    *   ========oo;;
 :::H:::oo:::T       ;oo;;oo;;          ,,,,,,,,,           ;;;;;;;;;  ^^^^^^^^^
 :=============      ;;;;;;;;;          ,,,,,,,,,           ;;;;;;;;;   :::::::
 ::::::::::::        ;;;;;;;;;          ,,,,,,,,,           ;oo;;oo;;   ::oo:::
 :::::::::::: ====   ;;;;;;;;;        T ,,,,r,,,,           ;;;;;;;;;   :::::::
 ::::::::::::        ;;;;;;;;;       ================       ;;;;;;;;;   :::::::
##################################      ##     ##      ############.....########
##################################~~~~~~##~~~~~##~~~~~~##############..........#
##################################~~~~~~##~~~~~##~~~~~~################......b.#
################################################################################
