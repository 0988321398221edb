name,width,interval,low,high,group
mode,3,1,0,5,
battery_mv,12,1,5000,8600,battery
battery_ma,12,1,-2000,2000,battery
gyro_x,11,4,-1000,1000,gyro
gyro_y,11,4,-1000,1000,gyro
gyro_z,11,4,-1000,1000,gyro
mag_x,10,4,-500,500,attitude
mag_y,10,4,-500,500,attitude
mag_z,10,4,-500,500,attitude
sun_face,3,6,0,6,attitude
panel_x_ma,10,10,0,1000,panels
panel_y_ma,10,10,0,1000,panels
panel_z_ma,10,10,0,1000,panels
temp_battery,8,8,-40,125,
temp_radio,8,8,-40,125,
temp_panel,8,12,-100,150,
temp_camera,8,20,-40,125,
rssi_dbm,7,8,-130,-20,
resets,8,30,0,254,
antenna_out,2,30,0,1,
uptime_s,26,30,0,63072000,
dose_mrad,20,60,0,1000000,
photos,12,60,0,4000,
