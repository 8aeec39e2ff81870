ABCDEF
       ███        █████▀██▄         ▄▄██▀█▄       ███████▄▄       █████▀▀▀██      █████▀▀▀██
      ▄▀██▄        ███  ▀███       ▄██▀   ██       ███  ▀███       ███    ██       ███    ██
      █ ███        ███▄▄███▀       ███    ▀▀       ███   ███▄      ███▄▄█          ███  ▄
     █▀  ███       ███▀▀▀██▄       ███             ███   ███▀      ███▀▀█          ███▀▀█
    ▄█▀▀▀███▄      ███   ███       ███▄    █▀      ███   ███       ███    ██       ███
  ████   █████▄   █████▄▄██▀        ▀██▄▄▄█▀      █████▄██▀       █████▄▄▄██      █████

GHIJKL
    ▄▄██▀█▄▄      █████ █████     █████                █████      █████  ████     █████
   ▄██▀   ██       ███   ███       ███                  ███        ███  ▄▀         ███
   ███    ▀▀       ███▄▄▄███       ███                  ███        ███▄█▄          ███
   ███  ██████     ███▀▀▀███       ███              ▄   ███        ███▀███         ███
   ███   ████      ███   ███       ███             ███  ███        ███  ███▄       ███    █
    ▀██▄▄████     █████ █████     █████             █▄▄▄██▀       █████ ▀█████    █████▄▄▄█

MNOPQR
  ██████   █████  ██████ ████       ▄█████▄▄      █████▀██▄         ▄█████▄▄      █████▀██▄
    ███▄   ████     ████   █       ███▀  ███▄      ███   ███       ███▀  ███▄      ███   ███
    ████   ████     █▀██▄  █       ███    ███      ███   ███       ███    ███      ███  ▄██▀
    █▀███ █ ███     █ ▀██▄ █       ███    ███      ██████▀▀        ███    ███      ███▀▀███
    █ ███▄▀ ███     █  ▀██▄█       ███   ▄██▀      ███             ███▄▄▄▄██▀      ███  ▀███ ▄
  ████▀███ █████  ████  ▀███        ▀██▄▄██▀      █████             ▀██████▀      █████  ████▀
                                                                        ▀██▄▄

STUVW
    ▄██▀█▄▄        ██▀▀███▀██     █████  ████     █████   ████    █████  ███  ████
   ███   ███       ██  ███  █      ███    ██       ███▄   ▄█       ███▄  ████  █▀
   ▀███▄▄▄             ███         ███    ██        ███   █         ███ ▄▀███  █
     ▀▀████            ███         ███    ██        ▀███ ▄▀         ███▄█ ▀████▀
   ██▄   ███           ███         ███    █▀         ███▄█          ▀████  ████
   ▀█▄▄▄███           █████        ▀███▄▄▄▀           ███            ███   ████

XYZ&!?
  █████  ████     █████   ████      ██▀▀████         ▄██▀▄         ▄█▄              ▄█▀██▄▄
    ███▄ █▀         ███   █▀        █  ▄███         ████  █        ███             ███  ███
     ████            ███▄█            ▄███           ███▄▀ ▄▄▄▄    ██▀              ▀▀▄▄██▀
      ███▄            ████           ▄███          ██████  ▀█▀▀     █                ███
     ▄▀▀███           ████          ▄███  ██       ███ ▀██▄█▀       ▄                 █▀
  ████  ██████       ██████        ▄███▄▄▄██       ▀██▄▄▄███▄▄     ███               ███

012345
    ▄████▄           ███            ▄▄▀▀██▄         ▄█▀███▄            ▄███         ██████▄
   ███▀ ███        █▀███           ███  ███▄       ███  ███           ▄████         █▀▀▀▀▀▀
   ███  ████         ███           ▀▀▀  ███▀        ▀ ▄▄██▀          █▀ ███         ██▀██▄▄
   ███  ████         ███             ▄███▀             ▀███         █▀  ███             ███▄
   ███  ███          ███           ▄███▄▄▄█        ███  ████       ▀▀▀▀▀███▀▀      ███  ███▀
    ███▄██▀         █████          ████████        ▀█▄▄▄██▀            █████       ▀█▄▄▄██▀
                                    ▀

6789.:
    ▄██▀█▄▄        ██▀▀▀███        ▄▄█████▄        ▄▄████▄▄
   ███▀ ███        ██  ▄███        ███  ███        ███  ███
   ███▄▄██▄           ▄███         ▀██▄▄██▀        ███  ▀███                       ███
   ███  ███▄          ███          ███▀ ███        ▀███▄████                        ▀
   ███  ▄███         ███▀          ███  ████       ▄██  ███         ▄               ▄
   ▀███▄███          ███           ▀██▄▄██▀        ▀██▄███▀        ███             ███
                      ▀

,'-+/%
                   ▄█▄                                                  █           ▄     █
                   ▀██                                 ▄               █▀          ███   █
                   █▀              ▄▄▄▄▄               █              █▀                █
                                   █████            ▀▀▀█▀▀▀          ▄█                █
    ▄                                                  █            ▄█                █   ██▄
   ███                                                              █                █    ▀▀
   ▄█▀

$£*ÀÉÔ
                                                      ▄
                                                      ▀▀█▄            ▄█▀            ▄█▀▀█
     ▄▄█▄            ▄███▀▄▄                           ███        █████▀▀▀██        ▄█████▄▄
   ███▀████         ▄███  ███                         ▄▀██▄        ███    ██       ███▀  ███▄
   ███████▀         ████  ▀▀        ▄█▀▄              █ ███        ███▄▄█          ███    ███
   ▄██▀████        ▀████▀▀          ▀▄▄█▀            █▀  ███       ███▀▀█          ███    ███
   ███ ████▀        ████  ██          ▀             ▄█▀▀▀███▄      ███    ██       ███   ▄██▀
    ▀▀▀█▀▀▀        ▄████▄▄██                      ████   █████▄   █████▄▄▄██        ▀██▄▄██▀
       ▀

ÑÜÅÇ
                                       ▄▄
     █▀▀▀▀▀          █   █            █▄▄█
  ██████ ████     █████  ████          ███          ▄▄██▀█▄
    ████   █       ███    ██          ▄▀██▄        ▄██▀   ██
    █▀██▄  █       ███    ██          █ ███        ███    ▀▀
    █ ▀██▄ █       ███    ██         █▀  ███       ███
    █  ▀██▄█       ███    █▀        ▄█▀▀▀███▄      ███▄    █▀
  ████  ▀███       ▀███▄▄▄▀       ████   █████▄     ▀██▄▄▄█▀
                                                        ▀▄
                                                       ▀▀▀
