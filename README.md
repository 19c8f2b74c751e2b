# Standby Generator Switchboard

A TCP server that simulates a data center's standby power.

    stet build
    tmp/main --listen 127.0.0.1:7500 --site site.json

Send `loads` to list the site's loads, most important first.
