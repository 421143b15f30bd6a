# trackgeo

Decodes a rail measuring vehicle's binary log into CSV by milepost.
