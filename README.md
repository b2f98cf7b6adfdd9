# Wind Tunnel Test Orders

An HTTP service, on Postgres, that matches wind tunnel runs to the test points that were ordered.
